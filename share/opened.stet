// What a person had in front of them when they opened a form. The form sends it back with its save,
// which is refused if it's out of date. Engineers and writers depend on different things, and each
// form's address holds just its own.

// How far a section had got: its latest revision, of any wording, and how many moves it had had. A
// check-in depends on all of that, so it's out of date as soon as the section's version is another.
pub data Version { revision: Int, move_count: Int }
