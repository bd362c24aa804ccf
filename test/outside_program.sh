# A script sources this to move into a new program, outside the project, that has added the package.
# It has no #! line, so `stet test --scripts` doesn't run it alone.
package=$PWD
folder=$(mktemp -d)
trap 'rm -rf "$folder"' EXIT
cd "$folder"

stet new . tool empty
stet add "$package" club/regatta_keys
