# A script sources this from the package's folder, to see the package as a user does. It moves into
# a new, empty program that has added the package, and removes that when the script ends.
package=$PWD
program=$(mktemp -d)
trap 'rm -rf "$program"' EXIT
cd "$program"
stet new . tool empty
stet add "$package" local/bounded
