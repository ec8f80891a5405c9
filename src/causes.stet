// Why a router ended a session: the values of Acct-Terminate-Cause (RFC 2866, section 5.10).

pub table Cause       | number: Int | label: Str {
  user_request        | 1           | "User-Request"
  lost_carrier        | 2           | "Lost-Carrier"
  lost_service        | 3           | "Lost-Service"
  idle_timeout        | 4           | "Idle-Timeout"
  session_timeout     | 5           | "Session-Timeout"
  admin_reset         | 6           | "Admin-Reset"
  admin_reboot        | 7           | "Admin-Reboot"
  port_error          | 8           | "Port-Error"
  nas_error           | 9           | "NAS-Error"
  nas_request         | 10          | "NAS-Request"
  nas_reboot          | 11          | "NAS-Reboot"
  port_unneeded       | 12          | "Port-Unneeded"
  port_preempted      | 13          | "Port-Preempted"
  port_suspended      | 14          | "Port-Suspended"
  service_unavailable | 15          | "Service-Unavailable"
  callback            | 16          | "Callback"
  user_error          | 17          | "User-Error"
  host_request        | 18          | "Host-Request"
}

// Reads a cause's number, or its name in any letter case.
pub fn Cause.parse(text: Str) -> Cause? {
  number = text.parse_digits(10)
  Cause.all.first_where(cause => number == cause.number or text.equals_no_case_ascii(cause.label))
}

// A set of causes. It's kept as bits, since each of a month's millions of reports has one.
pub type Causes { bits: u32 }
  claim @bits < 1 << 18

pub spec fn Causes.has(self, cause: Cause) -> Bool {
  opaque
  ((@bits >> Int(cause)) & 1) == 1
}

pub fn Causes.new() -> Causes {
  claim every cause: Cause { not result.has(cause) }

  Causes { bits: 0 }
}

pub fn Causes.of(listed: [Cause]) -> Causes {
  var bits: u32 = 0
  for cause in listed { bits |= 1 << Int(cause) }
  Causes { bits }
}

pub fn Causes.union(self, other: Causes) -> Causes {
  claim every cause: Cause { result.has(cause) == (@has(cause) or other.has(cause)) }

  Causes { bits: @bits | other.bits }
}

pub fn Causes.has_any(self, other: Causes) -> Bool { (@bits & other.bits) != 0 }

pub proof fn same_members_are_equal(first: Causes, second: Causes) {
  require every cause: Cause { first.has(cause) == second.has(cause) }
  claim first == second

  prove Cause.all.all(cause => first.has(cause) == second.has(cause))
}

pub Causes is Shown {
  fn text(self) -> Text {
    Cause.all.filter(cause => @has_any(Causes.of([cause]))).map(cause => cause.label).join(",")
  }
}

pub Causes is FromText {
  misfit = "has to list RFC 2866's causes by name or number, as in Admin-Reset,1"

  fn read(text: Str) -> Causes? {
    var listed = List<Cause>()
    for item in text.split(',') { listed.push(try Cause.parse(item.trim())) }
    Causes.of(listed)
  }
}

test "a cause goes by its number, or its name in any letter case" {
  expect Cause.parse(each("6", "Admin-Reset", "admin-reset", "ADMIN-RESET")) == :admin_reset
  expect Cause.parse(each("", "0", "19", "+6", "6x", "Admin", "99999999999999999999")) is none
  expect List.filled_by(18, index => Cause.parse("{index + 1}"))
    == Cause.all.map(cause => some(cause))
}

test "a set has just the causes that were put in it" (first: List<Cause>, second: List<Cause>) {
  both = Causes.of(first).union(Causes.of(second))
  for cause in Cause.all {
    expect both.has_any(Causes.of([cause])) == (first.has(cause) or second.has(cause))
  }
}

test "a list has a known cause between each two commas" {
  listed = Causes.of([:user_request, :admin_reset])
  expect Causes.read(each("admin-reset,1", "6, 1,6", "{listed}")) == listed
  expect Causes.read(each("", "6,", "6;1", "6,19")) is none
}
