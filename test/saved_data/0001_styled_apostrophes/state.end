
856723845 43555 216 2 4561
