import random

import ./species { TreeNumber, last_tree, species_of }

fn shoots_of(number: TreeNumber) -> List<Shoot> { grow(species_of(number), random.new(number)) }

test "every numbered tree has a full crown that fits in the yard" {
  set_time_limit(120s)
  for number in 1..=last_tree {
    shoots = shoots_of(number)
    expect 45 <= shoots.size <= 150
    expect shoots.all(shoot => shoot.end.x.abs() <= 400.0 and shoot.end.y >= -770.0)
    expect shoots.any(shoot => shoot.end.x < -220.0) and shoots.any(shoot => shoot.end.x > 220.0)
  }
}

test "every shoot but the first grows from an earlier one that's no thinner" (number: TreeNumber) {
  shoots = shoots_of(number)
  for index, shoot in shoots {
    expect (shoot.parent is none) == (index == 0)
    parent = shoot.parent else continue
    expect parent < index and shoots[parent].end == shoot.start
    expect shoots[parent].width >= shoot.width
  }
}

test "a number always grows the same tree, and another number grows a different one" {
  expect shoots_of(5) == shoots_of(5)
  expect shoots_of(5) != shoots_of(9)
}
