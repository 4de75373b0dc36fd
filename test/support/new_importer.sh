# The importer scripts read this with `.`, from the project's top. It makes an empty program in a
# scratch folder, adds this package as README.md says, and leaves the script in that program.
package=$PWD
scratch=$(mktemp -d)
trap 'rm -rf "$scratch"' EXIT

mkdir "$scratch/app"
cd "$scratch/app"
stet new . tool empty > /dev/null
stet add "$package" tools/landmark
