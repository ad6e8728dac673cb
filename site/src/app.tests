import test_tabs { css, open_tab }

test "the whole cast is drawn" with test_tabs { expect open_tab("/").count(css("svg > g")) == 21 }
