# Builds compare/main.stet, for the scripts that read this in.

folder=$(mktemp -d)
trap 'rm -rf "$folder"' EXIT
stet build compare/main.stet -o "$folder/compare"
export STET_CORES=4

# Compares some harbors. If they agree, `counts` has how many answers of each sort they gave.
compare() {
  counts=$("$folder/compare" "$@") || { echo "$counts"; exit 1; }
  echo "$counts"
}
