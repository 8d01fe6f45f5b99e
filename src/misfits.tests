expect is_about_as_good(600, 400) and not is_about_as_good(601, 400)
expect is_clearly_better(400, than: 601) and not is_clearly_better(400, than: 600)
expect is_unbeatable(100) and not is_unbeatable(101)
