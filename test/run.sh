#!/bin/sh
# Tests the output and exit codes of the built program, $PROGRAM. It runs in an empty folder.
set -eu

# Runs a command, saves what it prints in the files out and err, and checks its exit code.
expect_exit() {
  expected_code=$1
  shift
  code=0
  "$@" > out 2> err || code=$?
  if [ "$code" != "$expected_code" ]; then
    echo "$*: expected exit code $expected_code, but got $code: $(cat err)"
    exit 1
  fi
}

expect_text() {
  grep -qF -- "$2" "$1" || { echo "expected '$2' in $1, but got: $(cat "$1")"; exit 1; }
}

expect_output() {
  printf "$1" | diff - out
}

printf '<section><section><table><note/></table></section><note/></section>' > one.xml
expect_exit 0 "$PROGRAM" load shelf/book one one.xml
expect_output 'one\t1\t5\n'
echo '<section><table><note/></table></section>' | expect_exit 0 "$PROGRAM" load shelf/book two -
expect_exit 0 "$PROGRAM" list shelf/book
expect_output 'one\t1\t5\ntwo\t2\t3\n'

expect_exit 0 "$PROGRAM" query shelf/book section//table/note
expect_output 'one\t25\t32\t3\ntwo\t16\t23\t2\n'

expect_exit 0 "$PROGRAM" delete shelf/book one
expect_exit 0 "$PROGRAM" query shelf/book note --count
expect_output '1\n'
test "$(ls -A shelf/book | tr '\n' ' ')" = '2.index catalog '

# Names keep their bytes: one in Latin-1, and U+10FEE9, which is how an argument's text escapes that é.
latin_1=$(printf 'caf\351')
escape=$(printf 'caf\364\217\273\251')
for name in "$latin_1" "$escape"; do
  printf '<%s/>' "$escape" | expect_exit 0 "$PROGRAM" load names "$name" -
  expect_output "$name\t1\t1\n"
  expect_exit 0 "$PROGRAM" list names
  expect_output "$name\t1\t1\n"
  expect_exit 0 "$PROGRAM" query names "$escape" --chapter "$name"
  expect_output "$name\t0\t10\t0\n"
  expect_exit 1 "$PROGRAM" query names "$latin_1"
  expect_text err "the path isn't UTF-8"
  rm -r names
done

# So do values.
printf '<a k="caf&#x10FEE9;"/>' | expect_exit 0 "$PROGRAM" load values one -
expect_exit 0 "$PROGRAM" query values "a[@k='$escape']" --count
expect_output '1\n'

# And a value that's shown, and its attribute's name.
printf '<a %s="%s"/>' "$escape" "$escape" | expect_exit 0 "$PROGRAM" load values one -
expect_exit 0 "$PROGRAM" query values a --show "$escape"
expect_output "one\t0\t22\t0\t$escape\n"
expect_exit 1 "$PROGRAM" query values a --show "$latin_1"

# Chapters are in the order of those bytes too. Escaped, the Latin-1 names would come last.
for name in "$escape" "${latin_1}10" "${latin_1}2"; do
  echo '<a/>' | expect_exit 0 "$PROGRAM" load names "$name" -
done
expect_exit 0 "$PROGRAM" list names
expect_output "${latin_1}2\t3\t1\n${latin_1}10\t2\t1\n$escape\t1\t1\n"
expect_exit 0 "$PROGRAM" query names a
expect_output "${latin_1}2\t0\t4\t0\n${latin_1}10\t0\t4\t0\n$escape\t0\t4\t0\n"

# A catalog that's been made a link can be read, even by way of the folder above, but not changed.
expect_exit 0 "$PROGRAM" load linked one one.xml
mv linked/catalog linked/moved
ln -s ../linked/moved linked/catalog
expect_exit 3 "$PROGRAM" delete linked one
expect_exit 0 "$PROGRAM" list linked
expect_output 'one\t1\t5\n'

# A query doesn't wait for the writers' lock.
expect_exit 0 flock shelf/book timeout 20 "$PROGRAM" query shelf/book note

# Output that's lost is a failure, so a cut-off answer can't pass for a whole one.
to_full_disk() { "$PROGRAM" "$@" > /dev/full; }
expect_exit 3 to_full_disk query shelf/book note
expect_exit 3 to_full_disk query shelf/book note --count
expect_exit 3 to_full_disk query shelf/book note --show id
expect_exit 3 to_full_disk list shelf/book

# A pipe is taken as it comes, though each write changes its time.
mkfifo pipe
slowly() { printf '<a>'; sleep 0.2; printf '<b/></a>'; }
slowly > pipe &
expect_exit 0 "$PROGRAM" load piped one pipe
expect_output 'one\t1\t2\n'
slowly | expect_exit 0 "$PROGRAM" load piped one /dev/stdin
expect_output 'one\t2\t2\n'

expect_exit 1 "$PROGRAM" load shelf/book one missing.xml
expect_text err 'no such file or folder'

expect_exit 0 "$PROGRAM" --help
expect_text out usage
expect_exit 0 "$PROGRAM" query --help
expect_text out '--show NAME'
