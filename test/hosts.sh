#!/bin/sh
# Builds the library for C++, and runs the programs in hosts/cpp. It runs in the package's folder.
set -eu

out=dist/test
stet build --lib c grading.stet -o $out
cc -O2 -c $out/grading_rt.c -o $out/grading_rt.o

build() {
  name=$1
  shift
  c++ -std=c++17 -O1 -Wall -Wextra -Werror "$@" -iquote $out hosts/cpp/$name.cpp \
    $out/grading_rt.o $out/libgrading.a -pthread -o $out/$name
}

# The sanitizers catch a leak or a stale pointer in the wrapper.
build tests -fsanitize=address,undefined -fno-sanitize-recover=all
$out/tests

build skirt
$out/skirt $out/skirt.svg > $out/skirt.txt
diff hosts/cpp/skirt.expected $out/skirt.txt
test "$(grep -c '<polygon' $out/skirt.svg)" = 18

build large
$out/large
