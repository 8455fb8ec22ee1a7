# column-tree

Surveys the tops of the delimited text tables below a folder. SPEC.md says what it's for.
