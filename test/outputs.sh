#!/bin/sh
# Sends each picture and each other output to a pair of names. Two separate files both get all that
# they should, and two names for one file are refused, however they're spelled.
set -eu

mkdir expected
"$PROGRAM" -n 3 -s 5 --svg expected/svg --key-svg expected/key-svg > expected/stdout 2> expected/stderr

# Runs the program with the picture $1 going to the name $2, and the output $3 to the name $4.
send() {
  echo "--$1 to $2, and $3 to $4"
  code=0
  case $3 in
    stdout) "$PROGRAM" -n 3 -s 5 --$1 $2 > $4 2> err ;;
    stderr) "$PROGRAM" -n 3 -s 5 --$1 $2 > out 2> $4 ;;
    *) "$PROGRAM" -n 3 -s 5 --$1 $2 --$3 $4 > out 2> err ;;
  esac || code=$?
}

ln -s page link
ln -s . here
for pair in "svg key-svg" "key-svg svg" "svg stdout" "key-svg stdout" "svg stderr" "key-svg stderr"; do
  set -- $pair
  send $1 page $2 other
  test $code = 0
  cmp page expected/$1
  cmp other expected/$2

  for alias in page ./page expected/../page here/page link; do
    for names in "page $2 $alias" "$alias $2 page"; do
      : > page
      send $1 $names
      test $code = 2
      if [ $2 = stderr ]; then grep -q "separate files" page; else test ! -s page; fi
    done
  done
done

# A pipe or a device isn't replaced by a save, so it can be shared.
"$PROGRAM" -n 3 -s 5 --svg /dev/null > /dev/null 2> /dev/null
"$PROGRAM" -n 3 -s 5 --svg /dev/stdout | cat > both
cat expected/svg expected/stdout | cmp - both
"$PROGRAM" -n 3 -s 5 --svg page --key-svg /dev/stdout | cat > both
cat expected/key-svg expected/stdout | cmp - both
cmp page expected/svg

# It can't be taken back either, so it gets nothing if the other picture can't be saved. And if it
# fails itself, the other picture's file is left alone.
mkfifo pipe
echo old > page
for pair in "svg key-svg" "key-svg svg"; do
  set -- $pair
  for bad in missing/page expected expected/ pipe; do
    { "$PROGRAM" -n 3 -s 5 --$1 /dev/stdout --$2 $bad 2> err || echo "exit $?"; } | cat > out
    test "$(cat out)" = "exit 1"
    grep -q "$bad" err
  done

  if [ -c /dev/full ]; then
    send $1 page $2 /dev/full
    test $code = 1
    test "$(cat page)" = old
  fi
done
