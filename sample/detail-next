Thu Jan  7 00:00:00 2027
	Acct-Status-Type = Interim-Update
	NAS-IP-Address = 10.0.0.1
	User-Name = "joão"
	Acct-Session-Id = "81000002"
	Acct-Session-Time = 80700
	Acct-Input-Octets = 4000
	Acct-Input-Gigawords = 0
	Acct-Output-Octets = 90000
	Acct-Output-Gigawords = 0
	Event-Timestamp = "Jan  7 2027 00:00:00 -03"
	Acct-Delay-Time = 0
	Timestamp = 1799290800
