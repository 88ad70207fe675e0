# The Crow's Pitcher

A puzzle in a web page, written in Stet. SPEC.md has the brief.
