# handoff
Shares each scroll movement among nested panes, collapsing headers and pull-up sheets, and works out
how to bring a deeply nested item into view.
