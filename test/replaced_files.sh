#!/bin/sh
# A pack replaces only a pack, on the real links, streams and devices that a simulated disk lacks.
set -e

cat > in.csv <<END
trip,day,line,stop,time,boarding
1,friday,7,A,07:00,yes
1,friday,7,B,07:05,yes
END

cp in.csv jan.csv
ln -s jan.csv to_timetable
ln jan.csv second_name
ln -s real.pack to_pack
mkdir folder
mkfifo pipe slow.csv

# Runs the command from $1 to $2, which has to be refused by name.
refuses() {
  code=0
  timeout 60 "$PROGRAM" $command "$1" "$2" 2> message || code=$?
  [ "$code" = 2 ]
  grep -qF "\"$2\"" message
}

for command in write write-old "fit --max-bytes 999"; do
  for target in to_timetable second_name folder pipe; do refuses in.csv $target; done
  refuses in.csv /dev/stdout >> jan.csv
  refuses in.csv /dev/stdout 1<> jan.csv
  refuses in.csv /dev/fd/3 3>> jan.csv
  cmp in.csv jan.csv

  # The link leads to nothing at first, and then to a damaged pack.
  rm -f real.pack
  "$PROGRAM" $command in.csv to_pack
  mv real.pack expected.pack
  echo BSTP > real.pack
  "$PROGRAM" $command in.csv to_pack
  cmp expected.pack real.pack

  "$PROGRAM" $command in.csv /dev/null

  # An export arrives under the pack's name after the command has opened its timetable.
  rm -f late.csv
  timeout 60 sh -c '{ cp in.csv late.csv; cat in.csv; } > slow.csv' &
  refuses slow.csv late.csv
  wait
  cmp in.csv late.csv
done
