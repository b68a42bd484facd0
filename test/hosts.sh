#!/bin/sh
# Builds the library for C++, and runs the programs in hosts/cpp and the example in README.md. It
# runs in the package's folder.
set -eu

out=dist/test
stet build --lib c grading.stet -o $out
cc -O2 -c $out/grading_rt.c -o $out/grading_rt.o

build() {
  source=$1
  shift
  c++ -std=c++17 -O1 -Wall -Wextra -Werror "$@" -iquote $out -iquote hosts/cpp $source \
    $out/grading_rt.o $out/libgrading.a -pthread -o $out/$(basename $source .cpp)
}

# The sanitizers catch a leak or a stale pointer in the wrapper.
build hosts/cpp/tests.cpp -fsanitize=address,undefined -fno-sanitize-recover=all
$out/tests

build hosts/cpp/skirt.cpp
$out/skirt $out/skirt.svg > $out/skirt.txt
diff hosts/cpp/skirt.expected $out/skirt.txt
test "$(grep -c '<polygon' $out/skirt.svg)" = 18

# Prints the first block of one language in README.md.
readme_block() {
  awk -v fence="\`\`\`$1" 'inside && /^```/ { exit } inside { print } $0 == fence { inside = 1 }' \
    README.md
}

readme_block cpp > $out/cuff.cpp
build $out/cuff.cpp
$out/cuff > $out/cuff.txt
readme_block text | diff - $out/cuff.txt

build hosts/cpp/large.cpp
$out/large
