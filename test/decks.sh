# Draws the large decks for the scripts in this folder, which load this file. It isn't a test.

# enclose PAINT RAMP: reads lanes of equal length, and adds the hull, and lane lines of PAINT. A
# "wide" RAMP spans the right end, and a "narrow" one is at the left end of the last lane alone.
enclose() {
  awk -v paint="$1" -v ramp="$2" '
    { lanes[NR] = $0 }
    END {
      hull = line = lanes[1]
      gsub(/./, "#", hull)
      gsub(/./, paint, line)
      right = ramp == "wide" ? "1" : "#"

      print "#" hull "#"
      for (n = 1; n <= NR; n++) {
        left = ramp == "narrow" && n == NR ? "1" : "#"
        if (n > 1) print "#" line right
        print left lanes[n] right
      }
      print "#" hull "#"
    }'
}

# barred_deck LANES CARS BAR: each lane has CARS cars, and every line is open. The cars are all for
# Turku, except that the one in place BAR of each lane, counting from the back, is for Helsinki.
barred_deck() {
  echo 'port TKU Turku via ramp 1'
  echo 'port HEL Helsinki via ramp 1'
  awk -v lanes="$1" -v cars="$2" -v bar="$3" 'BEGIN {
    for (car = 1; car <= cars; car++) lane = lane (car == bar ? "[HEL>." : "[TKU>.")
    for (n = 1; n <= lanes; n++) print lane
  }' | enclose : wide
}

# mixed_deck LANES PORTS LENGTHS PAINT RAMP: 500 cars face the ramp, a column apart. Each is for one
# of PORTS ports, and has one of LENGTHS lengths, at random. A narrow ramp gets 20 free columns, in
# which the cars can weave to it.
mixed_deck() {
  codes=$(echo MHQ TKU HEL TLL RIX VBY | cut -d ' ' -f "1-$2")
  printf 'port %s via ramp 1\n' $codes
  awk -v lanes="$1" -v code_list="$codes" -v lengths="$3" -v ramp="$5" '
    function below(n) { seed = seed * 16807 % 2147483647; return seed % n }
    BEGIN {
      seed = 1
      ports = split(code_list, codes, " ")
      free = ramp == "narrow" ? "...................." : ""
      width = length(free) + (5 + lengths) * 500 / lanes
      for (n = 1; n <= lanes; n++) {
        lane = free
        for (car = 1; car <= 500 / lanes; car++) {
          body = codes[1 + below(ports)]
          body = body substr("==", 1, below(lengths))
          lane = lane (ramp == "narrow" ? ".<" body "]" : "[" body ">.")
        }
        while (length(lane) < width) lane = lane "."
        print lane
      }
    }' | enclose "$4" "$5"
}
