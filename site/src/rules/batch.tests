import ./samples { in_shared_oven, sample }

test "a journey that's as quick as its recipe allows is kept" (recipe: Recipe) {
  expect sample(recipe, 10).keeps_recipe()
}

test "milk buns may rise for 24 to 30 minutes, and not a tick more or less" {
  ticks = each(71, 72, 90, 91)
  var batch = sample(:milk_bun, 100)
  earlier = ticks - 72
  batch.steps[0].from -= earlier
  batch.steps[0].to -= earlier
  batch.steps[1].from -= earlier
  expect batch.keeps_recipe() == (ticks is 72 | 90)
}

test "dough can't pause between two steps" {
  var batch = sample(:sourdough, 0)
  _ = batch.steps[each(1..5)].route.pop()
  expect not batch.keeps_recipe()
}

test "a ride to the oven that suits a loaf is too long for a pastry" {
  recipe = each(Recipe.tin_loaf, Recipe.croissant)
  var batch = sample(recipe, 0)
  batch.steps[2].route.grow_by(47, 7)
  for i in 2..5 {
    batch.steps[i].from += 47
    batch.steps[i].to += 47
  }

  expect batch.keeps_recipe() == (recipe == :tin_loaf)
}

test "two recipes share an oven only if they need the same heat" {
  buns = in_shared_oven(:milk_bun, 500, 0)
  expect can_coexist(buns, in_shared_oven(:swirl, 510, 1))
  expect not can_coexist(buns, in_shared_oven(:baguette, 510, 1))
}

test "an oven stands empty while it changes its heat" {
  // The buns bake for 45 ticks and take 6 to leave, and 60 degrees take 18.
  buns = in_shared_oven(:milk_bun, 500, 0)
  expect not can_coexist(buns, in_shared_oven(:baguette, 568, 1))
  expect can_coexist(buns, in_shared_oven(:baguette, 569, 1))
}

test "a slot holds one batch at a time" {
  // Milk buns spend longest in the rising room, which is 72 ticks.
  expect not can_coexist(sample(:milk_bun, 0), sample(:milk_bun, 77))
  expect can_coexist(sample(:milk_bun, 0), sample(:milk_bun, 78))
}

test "trains take turns at a crossing" {
  lag = each(-6, -5, 0, 5, 6)
  first = sample(:milk_bun, 20)
  var second = sample(:milk_bun, 20 + lag, line: 1)
  second.steps[1].route[1] = first.steps[1].route[1]
  expect can_coexist(first, second) == (lag.abs() == 6)
}
