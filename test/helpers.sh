# What the scripts share. It has no #! line, so it isn't run as a test.

# Checks that the file out has this whole line.
expect_line() {
  grep -qxF -- "$1" out || { echo "expected '$1', but got: $(head -5 out)"; exit 1; }
}
