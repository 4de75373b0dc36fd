# The importer scripts read this with `.`, from the project's top. It makes an empty program in a
# scratch folder, adds this package as README.md says, and leaves the script in that program.
package=$PWD
scratch=$(mktemp -d)
trap 'rm -rf "$scratch"' EXIT

stet new "$scratch/app" tool empty > /dev/null
cd "$scratch/app"
stet add "$package" tools/landmark
