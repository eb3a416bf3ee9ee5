#!/bin/sh
# A pack that's sent to standard output has the same bytes as one that's saved by name.
set -e

cat > in.csv <<END
trip,day,line,stop,time,boarding
1,friday,7,A,23:58,yes
1,friday,7,B,24:03,no
END

for command in write write-old "fit --max-bytes 999"; do
  "$PROGRAM" $command in.csv named.pack

  "$PROGRAM" $command in.csv /dev/stdout | cat > piped.pack
  cmp named.pack piped.pack

  "$PROGRAM" $command in.csv /dev/stdout > redirected.pack
  cmp named.pack redirected.pack
done
