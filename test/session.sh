#!/bin/sh
# Plays the whole benchmark session through real vector code, with and without AVX-512. The answers
# are the ones that the package gave before it was tuned.
set -eu

expected='samples b2d1c183
19639 pieces, 0 refusals, errors 14.97806397651492
overtones 2197.784148922, gains 2111.6648713350296'

mkdir -p tmp
for option in "" --no-avx512; do
  stet build bench/session.stet $option -o "tmp/session$option"
  actual=$("tmp/session$option")
  if [ "$actual" != "$expected" ]; then
    printf 'Expected:\n%s\nbut session%s printed:\n%s\n' "$expected" "$option" "$actual"
    exit 1
  fi
done
