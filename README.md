# partkeeper

A command that tracks numbered parts through a lens patent draft.
