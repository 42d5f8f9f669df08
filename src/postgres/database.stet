// The program never connects to a database. This module is only here because database.fakes, which
// the tests in this folder share, has to be next to one.
