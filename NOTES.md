# Notes

## Open questions
- SPEC.md doesn't say whether an approval is tied to a place. Here it covers a name and its exact
  contents, so an identical file in another folder of the search path is still approved.

## Rules that must always hold
1. An allowed call reaches the tool that my own search path would have chosen.
2. The tool gets the arguments that my script gave it, byte for byte.
3. In enforcing mode, a tool that is unapproved, changed or impossible to check never runs.
4. No tool runs through a stand-in without leaving a record.
5. Calls made at the same moment each leave exactly one intact record.
6. The report shows every recorded call once, under its caller, and says what it couldn't see.
