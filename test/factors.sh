#!/bin/sh
# Plays a minute at each factor through real vector code, with and without AVX-512. Both have to give
# the same bits, whatever the block size, and the aliases that README.md lists.
set -eu

expected="factor 1: latency 0
  fuzz's aliases -16.4 dB
  folder's aliases 11.5 dB
  held fuzz's aliases -16.4 dB
  blocks of 512 ad226aa8
  blocks of 64 ad226aa8
  fading bfc6f7d3
  held ad226aa8
  held and fading 04546a4b
  a matched clip 8c9770e4
factor 2: latency 55
  fuzz's aliases -36.3 dB
  folder's aliases -17.3 dB
  held fuzz's aliases -29.1 dB
  blocks of 512 460c4ac2
  blocks of 64 460c4ac2
  fading 0a04431b
  held 201d1d16
  held and fading 9bd657b2
  a matched clip 8062ad20
factor 4: latency 55
  fuzz's aliases -44.5 dB
  folder's aliases -32.5 dB
  held fuzz's aliases -29.3 dB
  blocks of 512 3a0b7222
  blocks of 64 3a0b7222
  fading 879d48b8
  held 3ab15cf0
  held and fading 2121b57f
  a matched clip ee12056c
factor 8: latency 55
  fuzz's aliases -55.6 dB
  folder's aliases -52.6 dB
  held fuzz's aliases -29.3 dB
  blocks of 512 c1e4f077
  blocks of 64 c1e4f077
  fading 07ca9444
  held 5b0b01f1
  held and fading f188292c
  a matched clip 47fe1c49"

mkdir -p tmp
for option in "" --no-avx512; do
  stet build bench/factors.stet $option -o "tmp/factors$option"
  actual=$("tmp/factors$option")
  if [ "$actual" != "$expected" ]; then
    printf 'Expected:\n%s\nbut factors%s printed:\n%s\n' "$expected" "$option" "$actual"
    exit 1
  fi
done
