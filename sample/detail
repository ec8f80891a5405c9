Tue Jan  5 23:00:00 2027
	Acct-Status-Type = Start
	NAS-IP-Address = 10.0.0.1
	User-Name = "ana"
	Acct-Session-Id = "81000001"
	Event-Timestamp = "Jan  5 2027 23:00:00 -03"
	Acct-Delay-Time = 0
	Timestamp = 1799200800

Wed Jan  6 00:28:00 2027
	Acct-Status-Type = Start
	NAS-IP-Address = 10.0.0.1
	User-Name = "joão"
	Acct-Session-Id = "81000002"
	Event-Timestamp = "Jan  6 2027 00:28:00 -03"
	Acct-Delay-Time = 0
	Timestamp = 1799206080

Wed Jan  6 00:58:00 2027
	Acct-Status-Type = Interim-Update
	NAS-IP-Address = 10.0.0.1
	User-Name = "joão"
	Acct-Session-Id = "81000002"
	Acct-Session-Time = 1800
	Acct-Input-Octets = 20
	Acct-Input-Gigawords = 0
	Acct-Output-Octets = 300
	Acct-Output-Gigawords = 0
	Event-Timestamp = "Jan  6 2027 00:58:00 -03"
	Acct-Delay-Time = 0
	Timestamp = 1799207880

# Ana's download has passed 4 GiB.
Wed Jan  6 01:00:00 2027
	Acct-Status-Type = Interim-Update
	NAS-IP-Address = 10.0.0.1
	User-Name = "ana"
	Acct-Session-Id = "81000001"
	Acct-Session-Time = 7200
	Acct-Input-Octets = 1001
	Acct-Input-Gigawords = 0
	Acct-Output-Octets = 705032704
	Acct-Output-Gigawords = 1
	Event-Timestamp = "Jan  6 2027 01:00:00 -03"
	Acct-Delay-Time = 0
	Timestamp = 1799208000

# The same report is sent again.
Wed Jan  6 01:00:10 2027
	Acct-Status-Type = Interim-Update
	NAS-IP-Address = 10.0.0.1
	User-Name = "ana"
	Acct-Session-Id = "81000001"
	Acct-Session-Time = 7200
	Acct-Input-Octets = 1001
	Acct-Input-Gigawords = 0
	Acct-Output-Octets = 705032704
	Acct-Output-Gigawords = 1
	Event-Timestamp = "Jan  6 2027 01:00:00 -03"
	Acct-Delay-Time = 10
	Timestamp = 1799208010

# The router is back after a power cut, and hands out the same session ids again.
Wed Jan  6 01:30:00 2027
	Acct-Status-Type = Accounting-On
	NAS-IP-Address = 10.0.0.1
	Event-Timestamp = "Jan  6 2027 01:30:00 -03"
	Acct-Delay-Time = 0
	Timestamp = 1799209800

Wed Jan  6 01:31:00 2027
	Acct-Status-Type = Start
	NAS-IP-Address = 10.0.0.1
	User-Name = "ana"
	Acct-Session-Id = "81000001"
	Event-Timestamp = "Jan  6 2027 01:31:00 -03"
	Acct-Delay-Time = 0
	Timestamp = 1799209860

Wed Jan  6 01:35:00 2027
	Acct-Status-Type = Start
	NAS-IP-Address = 10.0.0.1
	User-Name = "joão"
	Acct-Session-Id = "81000002"
	Event-Timestamp = "Jan  6 2027 01:35:00 -03"
	Acct-Delay-Time = 0
	Timestamp = 1799210100

Wed Jan  6 02:31:00 2027
	Acct-Status-Type = Stop
	NAS-IP-Address = 10.0.0.1
	User-Name = "ana"
	Acct-Session-Id = "81000001"
	Acct-Session-Time = 3600
	Acct-Input-Octets = 50
	Acct-Input-Gigawords = 0
	Acct-Output-Octets = 700
	Acct-Output-Gigawords = 0
	Event-Timestamp = "Jan  6 2027 02:31:00 -03"
	Acct-Delay-Time = 0
	Timestamp = 1799213460
