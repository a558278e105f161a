#!/bin/sh
# Runs the built program, $PROGRAM. Each check starts in an empty folder of its own, in a subshell.
set -eu

expect_text() {
  grep -qF -- "$1" out || { echo "expected '$1', but got: $(cat out)"; exit 1; }
}

# Writes a file that begins as a saved game, and has a million blank lines and then one of 20 MB.
write_long_game() {
  echo "save $1" | "$PROGRAM" --pouch 7 > out
  { yes '' | head -n 1000000; head -c 20000000 /dev/zero | tr '\0' ' '; echo pass; } >> "$1"
}

check_start() {
  "$PROGRAM" --help > out
  expect_text usage

  "$PROGRAM" --pouch 7 < /dev/null > out
  expect_text 'a b c d e f g h i j k'
}

# Two experts play a whole game, and a pouch's number repeats it exactly.
check_experts() {
  "$PROGRAM" --pouch 7 -x expert -o expert < /dev/null > out
  expect_text 'The best are:'
  expect_text ', tied '
  "$PROGRAM" --pouch 7 -x expert -o expert < /dev/null | diff out -
}

# A line has no length limit, and nor has the number of mistakes.
check_long_input() {
  head -c 20000000 /dev/zero | tr '\0' x > in
  { echo; yes 'seed z9' | head -n 2000; echo 'click f4'; } >> in
  "$PROGRAM" --pouch 7 < in > out
  expect_text "That isn't a command."
  expect_text 'O wins by 69 cells.'
}

# Input that can't be read isn't the end of the input.
check_unreadable_input() {
  status=0
  "$PROGRAM" --pouch 7 < . > printed 2> out || status=$?
  [ "$status" = 1 ] || { echo "expected unreadable input to exit with 1, not $status"; exit 1; }
  expect_text 'warmer: "standard input"'
}

# Each prompt is printed before the answer is read, even into a pipe.
check_prompts() {
  mkfifo answers
  "$PROGRAM" --pouch 7 < answers | {
    exec 3> answers
    while read -r line; do
      echo "$line"
      if [ "$line" = 'X, your move?' ]; then echo quit >&3; fi
    done
  } > out
  expect_text 'The game was left unfinished.'
}

# Saving neither harms nor waits on a link to another file, a pipe, a device or a huge file.
check_other_files() {
  echo milk > list.txt
  ln -s list.txt link
  mkfifo pipe
  echo 'warmer pouch ideas: felt' > huge-note
  truncate -s 64G huge huge-note
  for name in link pipe /dev/zero huge huge-note; do
    echo "save $name" | "$PROGRAM" --pouch 7 > out
    expect_text "$name isn't a saved game"
  done
  [ "$(cat list.txt)" = milk ]
}

# A name can lead out of the folder, and needn't be UTF-8.
check_odd_name() {
  mkdir below
  name=$(printf 'caf\351')
  (cd below && echo "save ../$name" | "$PROGRAM" --pouch 7 > out)
  [ "$(head -n 1 "$name")" = 'warmer pouch 7' ]
  "$PROGRAM" --load "$name" < /dev/null > out
  expect_text 'Loaded 0 moves from '
}

# A saved game has no limit on its blank lines, or on a line's length.
check_long_load() {
  write_long_game long
  status=0
  "$PROGRAM" --load long > printed 2> out || status=$?
  [ "$status" = 1 ] && [ ! -s printed ] || { echo "expected a bad file to just exit with 1"; exit 1; }
  expect_text 'warmer: long: line 1000004: Only the last move can be passed.'
}

# A backup has every byte of a game, however long.
check_long_backup() {
  write_long_game long
  cp long kept
  echo 'save long' | "$PROGRAM" --pouch 7 > out
  expect_text 'Saved to long. The earlier game is in long.bak.'
  cmp kept long.bak
}

# A save neither harms nor waits on whatever else has the backup's name.
check_other_backups() {
  echo milk > list.txt
  write_long_game g
  cp g kept
  for make in mkfifo mkdir 'truncate -s 64G' 'ln -s list.txt' 'ln -s g'; do
    $make g.bak
    echo 'save g' | "$PROGRAM" --pouch 8 > out
    expect_text "Couldn't save to g: its earlier game can't be kept. g.bak is"
    cmp kept g
    rm -r g.bak
  done
  [ "$(cat list.txt)" = milk ]
}

# A name can have 255 bytes, so one of 251 has a backup, and that backup can't have one.
check_long_name() {
  name=$(printf '%0251d' 0)
  printf '%s\n' "save $name" 'seed c4' "save $name" 'seed h4' "save $name" "save $name.bak" |
    "$PROGRAM" --pouch 7 > out
  expect_text "Couldn't save to $name.bak: its earlier game can't be kept."
  [ "$(tail -n 1 "$name")" = 'seed k6' ]
  [ "$(tail -n 1 "$name.bak")" = 'seed e4' ]
}

# Two games save at once in a folder that can't be listed, and so can't be locked. Root has to give
# up its right to ignore that.
check_unlocked_folder() {
  as_player=
  if [ "$(id -u)" = 0 ] && setpriv --bounding-set=-all true 2> /dev/null; then
    as_player='setpriv --bounding-set=-all --inh-caps=-all'
  fi
  for _ in $(seq 10); do
    mkdir box
    for pouch in 1 2; do echo 'save box/g' | "$PROGRAM" --pouch $pouch > out; done
    chmod 300 box
    echo 'save box/g' | $as_player "$PROGRAM" --pouch 3 > third &
    echo 'save box/g' | $as_player "$PROGRAM" --pouch 4 > fourth
    wait
    chmod 700 box
    saved=$(grep -l '^Saved to' third fourth | tr -d '\n')
    pouches=$(sed -n 's/^warmer pouch //p' box/g box/g.bak | tr -d '\n')
    case "$saved $pouches $(ls -A box | tr '\n' ' ')" in
      'third 32 g g.bak ' | 'fourth 42 g g.bak ') ;;
      'thirdfourth 34 g g.bak ' | 'thirdfourth 43 g g.bak ') ;;
      *) echo "'$saved' saved, and left pouches $pouches in: $(ls -A box)"; exit 1 ;;
    esac
    rm -r box
  done
}

for check in start experts long_input unreadable_input prompts other_files odd_name long_load \
  long_backup other_backups long_name unlocked_folder; do
  echo "$check"
  mkdir "$check"
  (cd "$check"; "check_$check")
  rm -r "$check"
done
