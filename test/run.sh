#!/bin/sh
# Runs the built program, $PROGRAM, on a file and on a pipe. It starts in an empty folder.
set -eu

cat > detail <<END
Thu Jan  7 12:00:00 2027
	Acct-Status-Type = Stop
	NAS-IP-Address = 10.0.0.1
	User-Name = "ana"
	Acct-Session-Id = "1"
	Acct-Session-Time = 60
	Acct-Input-Octets = 5
	Acct-Output-Octets = 7
END

"$PROGRAM" sessions detail > once
grep -q ',60,complete,stop,5,7,12$' once

cat detail detail | "$PROGRAM" sessions - > twice
diff once twice

code=0
"$PROGRAM" sessions missing 2> errors || code=$?
[ "$code" = 2 ]
grep -q 'no such file or folder' errors
