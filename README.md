# suppressions
Parses comments like `disable-next-line` and `enable rule-a` into the exact regions where each named
check is switched off, and reports suppressions that did nothing.
