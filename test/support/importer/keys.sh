# Sets $calls to calls of make_every_call, one on each line, with each kind of key.

# Each line has a type, and two of its values.
keys='Text|""|"b"
Int|-1|1
Bool|false|true
Char|Char(97)|Char(98)
Column|:todo|:done
Card|Card { project: "p", number: 1 }|Card { project: "p", number: 2 }
Text?|none|"b"
(Int, u8)|(1, 2)|(3, 4)
List<u8>|[]|[1]
[u8; 2]|[0, 0]|[0, 1]
Duration|1s|2s
Tree|:leaf|:branch([:leaf])'

# Each type is a group's key once, beside the next one as a member's.
calls=$(printf '%s\n' "$keys" | awk -F '|' '
  { type[NR] = $1; values[NR] = $2 ", " $3 }
  END {
    for (g = 1; g <= NR; g++) {
      m = g % NR + 1
      printf "  make_every_call<%s, %s>(%s, %s)", type[g], type[m], values[g], values[m]
      print " catch _ { Console.print(\"refused\") }"
    }
  }')
