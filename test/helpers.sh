# What the shell scripts share. They read it in with the . command.

expect_checksum() {
  found=$(cksum < "$1")
  [ "$found" = "$2" ] || { echo "expected $1 to have the checksum $2, but got $found"; exit 1; }
}
