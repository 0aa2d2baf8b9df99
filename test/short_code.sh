#!/bin/sh
# The built server refuses a JOIN_CODE of under 16 bytes, before it opens the data.
fail() { echo "$1: $said"; exit 1; }

# The last isn't UTF-8.
for code in glottal-stop-27 "" "$(printf 'glottal-stop-2\377')"; do
  said=$(JOIN_CODE=$code timeout 20 "$PROGRAM" 2>&1)
  [ $? = 2 ] || fail "it didn't exit with 2"
  case $said in *JOIN_CODE*) ;; *) fail "it didn't name the setting" ;; esac
  case $said in *glottal*) fail "it showed the code" ;; esac
  [ ! -e data ] || fail "it made the data folder"
done
