// Bills from made-up logs, compared with a model and with each other.
import random
import zone
import server/scenarios { run_command, write_file }
import ../main { with_tool }
import ../samples { caused_by, counting, interim, sent_for, start }
import ./logs { day, hour, log_of, midnight, restart_at }
import ./outputs { cells_of, number_in, time_in }

const customers = ["ana", "bia", "caio"]

// Makes up four days of sessions on two routers, which may overlap. Every time is a whole hour.
fn busy_days(edit rng: random.Rng) -> Text {
  var log = restart_at(hour * rng.below(96))
  for number in 0..rng.below(20) {
    (begin, age) = (hour * rng.below(84), hour * rng.below(12))
    var last = counting(interim(begin + age, age), rng.below(1000), rng.below(1000))
    if rng.chance(0.7) { last.kind = :stop }
    if rng.chance(0.2) { last = caused_by(last, :admin_reset) }
    sent = sent_for(customers[rng.below(3)], :by_both, [start(begin), last])
    log.add(log_of(sent, "{number}", "10.0.0.{rng.between(1, 2)}"))
  }

  log
}

fn date_after(days: Int) -> Text { "2027-01-{(7 + days).zero_pad(2)}" }

fn time_after(seconds: Int) -> Text {
  zone.format("%FT%T%:z", Moment.from_seconds(midnight + seconds))
}

data Work { router: Text, start: Int, end: Int }

fn any_works(edit rng: random.Rng) -> List<Work> {
  List.filled_by(rng.below(6), _ => {
    begin = hour * rng.below(96)
    router = ["", "10.0.0.1", "10.0.0.2"][rng.below(3)]
    Work { router, start: begin, end: begin + hour * rng.between(1, 30) }
  })
}

fn write_inputs(log: Str, works: [Work]) {
  windows = works.map(work => "{work.router},{time_after(work.start)},{time_after(work.end)}\n")
  write_file("log", log)
  write_file("plans", "subscriber,fee\n" + customers.map(name => "{name},99.90\n").join(""))
  write_file("works", "router,start,end\n" + windows.join(""))
}

// Works out a row's numbers by hand, an hour at a time, from the tables of `daily` and `credits`.
fn model_bill(
  name: Str,
  first: Int,
  last: Int,
  daily: [List<Text>],
  credits: [List<Text>],
  works: [Work],
) -> List<Int> {
  days =
    daily.filter(cells => cells[1] == name and date_after(first) <= cells[0] <= date_after(last))
  var offline = Set<Int>(), excused = 0
  for cells in credits.filter(row => row[2] == name) {
    from = max(time_in(cells[1]), time_in(cells[7]))
    for at in from..from + number_in(cells[3]) by hour {
      if not (first * day <= at < (last + 1) * day) { continue }
      expect not offline.has(at)
      offline.add(at)
      if works.any(
        work => (work.router == "" or work.router == cells[0]) and work.start <= at < work.end
      ) {
        excused += 1
      }
    }
  }

  credit = (9990 * (offline.size - excused)).ceil_div(24 * (last + 1 - first))
  [4, 5, 6].map(column => days.sum(cells => number_in(cells[column])))
    + [hour * offline.size, hour * excused, 9990, credit, 9990 - credit]
}

test "bills match a model, and two adjoining periods add up to both together" (seed: u32)
    with scenarios {
  set_time_limit(120s)
  var rng = random.new(seed)
  log = busy_days(edit rng)
  works = any_works(edit rng)
  options = "--min-subscribers {rng.between(1, 2)} --window 12h --ignore-cause 6"
    + each("", " --until-back")
  middle = rng.below(3)
  with_tool(() => {
    write_inputs(log, works)
    daily = cells_of(run_command("daily log"))
    credits = cells_of(run_command("credits log {options}"))
    closed = [(0, middle), (middle + 1, 3), (0, 3)].map(((first, last)) => {
      period = "--from {date_after(first)} --to {date_after(last)}"
      rows = cells_of(run_command("bill log {period} --plans plans --maintenance works {options}"))
      numbers = rows.map(cells => cells[1..].map(cell => number_in(cell)))
      expect numbers == customers.map(name => model_bill(name, first, last, daily, credits, works))
      numbers.flat_map(row => row[..5])
    })

    for index, both in closed[2] { expect closed[0][index] + closed[1][index] == both }
  })
}

test "--until-back never lowers a credit, or changes any bytes" (seed: u32) with scenarios {
  set_time_limit(120s)
  var rng = random.new(seed)
  log = busy_days(edit rng)
  works = any_works(edit rng)
  command = "bill log --plans plans --maintenance works --window 12h --ignore-cause 6"
    + " --from {date_after(rng.between(0, 2))} --to {date_after(rng.between(2, 3))}"
    + " --min-subscribers {rng.between(1, 3)}"
  with_tool(() => {
    write_inputs(log, works)
    plain = cells_of(run_command(command))
    extended = cells_of(run_command("{command} --until-back"))
    for index in 0..customers.size {
      expect extended[index][..4] == plain[index][..4]
      expect number_in(extended[index][7]) >= number_in(plain[index][7])
    }
  })
}
