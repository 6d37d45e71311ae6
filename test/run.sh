#!/bin/sh
# Runs the built program on real pseudo-terminals, with small shell scripts as the versions.
set -eu

# Runs a command, saves what it prints in the files out and err, and checks its exit code.
expect_exit() {
  expected_code=$1
  shift
  code=0
  "$@" > out 2> err || code=$?
  if [ "$code" != "$expected_code" ]; then
    echo "$*: expected exit code $expected_code, but got $code: $(cat out err)"
    exit 1
  fi
}

expect_text() {
  grep -qF -- "$2" "$1" || { echo "expected '$2' in $1, but got: $(cat "$1")"; exit 1; }
}

mkdir qa
cat > qa/fr.po <<'END'
msgid "Name"
msgstr "Nom"
msgid "Size %s"
msgstr "Taille %s"
END

# This leaves behind a process that ignores a hangup, and holds a lock for as long as it lives.
cat > qa/form <<'END'
#!/bin/sh
(trap '' HUP; exec setsid flock -s lock sleep 100) &
echo "$1"
read -r name
echo "$(stty size) $TERM ${COLUMNS-unset} $name" > "seen-$1"
echo "$2 $(stty size)"
read -r name
END
chmod +x qa/form

cat > qa/plan <<'END'
screen 50x10
timeout 5s
language en
  source
  run ./form Name Size
  amounts 1,234.50
language fr
  catalog fr.po
  run ./form Nom Taille
  amounts 1 234,50
task Give a name
  see Name
  type Zoë
  press enter
  see Size %s
END

expect_exit 0 env COLUMNS=7 "$PROGRAM" qa/plan
expect_text qa/seen-Nom '10 50 xterm-256color unset Zoë'
flock -n qa/lock true || { echo 'a process was left running'; exit 1; }

# Versions that flood their terminals, hang, crash or don't exist leave the others alone.
add_language() {
  printf 'language %s\n catalog fr.po\n amounts 1234.50\n run %s\n' "$1" "$2" >> qa/plan
}

add_language flood 'seq 1000000000'
add_language deaf "sh -c 'trap \"\" HUP; stty raw -echo; echo Nom; sleep 100'"
add_language crash "sh -c 'echo Nom; read x; kill -KILL \$\$'"
add_language absent ./absent
(cd qa && expect_exit 1 "$PROGRAM" plan)
expect_text qa/out 'flood lost its way: the screen was still changing after 5s'
expect_text qa/out "deaf lost its way: the screen didn't change within 5s"
expect_text qa/out 'crash lost its way: the program was killed by signal 9'
expect_text qa/out "absent lost its way: ./absent didn't start: no such file or folder"
expect_text qa/out 'en: 0 problems'
expect_text qa/out 'fr: 0 problems'
flock -n qa/lock true || { echo 'a process was left running'; exit 1; }

expect_exit 2 "$PROGRAM" missing
expect_text err 'no such file or folder'

expect_exit 0 "$PROGRAM" --help
expect_text out usage
