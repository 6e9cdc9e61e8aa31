# A script sources this from the package's top, to go on in a new project that has added the package.
# The package's folder is in $package, and the project is removed when the script ends.
package=$PWD
project=$(mktemp -d)
trap 'rm -rf "$project"' EXIT
cd "$project"
stet new . tool empty
stet add "$package" you/compaction
