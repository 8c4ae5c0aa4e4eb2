# The scripts in test/ and slow/ all start by sourcing this, from the package's folder.

# Makes a new project of the given kind, `tool` or `server`, adds the package to it as a user would,
# and goes into it. It's removed when the script ends. $package is then the package's folder.
enter_user_project() {
  package=$PWD
  user=$(mktemp -d)
  trap 'rm -rf "$user"' EXIT
  cd "$user"

  stet new . "$1" empty > /dev/null
  stet add "$package" me/consensus > /dev/null
}
