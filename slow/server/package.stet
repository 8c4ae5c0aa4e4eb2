// This makes the folder a project of its own, so that the package's checks and tests skip it.
// slow/server.sh copies the other two files into a user's project, and runs them there.
stet 55
