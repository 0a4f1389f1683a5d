# A script sources this from the package's top. It moves into a new program that has added the
# package, and is removed on exit. What `stet add` said is printed, and kept in the file `added`.
package=$PWD
project=$(mktemp -d)
trap 'rm -rf "$project"' EXIT
cd "$project"
stet new . tool empty > /dev/null
rm -f src/*.tests
stet add "$package" sport/streaks > added 2>&1 || { cat added; exit 1; }
cat added
