import random
import ./helpers { answer }
import ./samples

const declared = `symmetric S_abcdefghij; antisymmetric e_ijk; antisymmetric F_ij`

test "copies of one tensor match in any order" {
  expect answer(`M^a_b M^b_c M^c_a - M^z_x M^y_z M^x_y`) == `0`
  expect answer(`M^i_a M^a_b M^b_k - M^q_k M^i_c M^c_q`) == `0`
  expect answer(`u^a v_a u^b w_b + u^a w_a u^b v_b`) == `2 u^i u^j v_i w_j`
}

test "products that are joined differently are kept apart" {
  expect answer(`M^a_b M^b_a M^c_d M^d_c - M^a_b M^b_c M^c_d M^d_a`) != `0`
}

test "a product is zero if trading two factors flips its sign" {
  expect answer("{declared}; F_ab v^a v^b") == `0`
  expect answer("{declared}; e_abc u^b u^c") == `0`
  expect answer("{declared}; F_ab M^a_c v^c M^b_d v^d") == `0`
  expect answer("{declared}; F_ab M^a_c v^c v^b") != `0`
}

test "with the metric written out, an odd trace of F is zero and an even one isn't" {
  metric = "{declared}; symmetric g^ij"
  expect answer("{metric}; F_ab g^bc F_cd g^de F_ef g^fa") == `0`
  expect answer("{metric}; F_ab g^bc F_cd g^de F_ef g^fh F_hk g^ka") != `0`
}

test "ten interchangeable factors don't take ten factorial tries" {
  expect answer("{declared}; S_abcdefghij v^j v^i v^h v^g v^f v^e v^d v^c v^b v^a")
    == `S_{ijklmnpqrs} v^i v^j v^k v^l v^m v^n v^p v^q v^r v^s`
}

// Joins S to every T of some rings of T's. No ranking can tell rings of different sizes apart.
fn rings_around_a_hub(sizes: [Int]) -> Text {
  links = "abcdefghij"
  legs = "ABCDEFGHIJ"
  var product = "S^{legs}", start = 0
  for size in sizes {
    for at in start..start + size {
      next = start + (at - start + 1) % size
      product.add(" T^{Char(links[at])}_{Char(links[next])}_{Char(legs[at])}")
    }

    start += size
  }

  answer("{declared}; {product}")
}

test "a tie that's left after the first choice is searched too" {
  expect rings_around_a_hub(each([2, 5, 3], [3, 2, 5], [3, 5, 2], [5, 2, 3], [5, 3, 2]))
    == rings_around_a_hub([2, 3, 5])
  expect rings_around_a_hub([2, 4, 4]) != rings_around_a_hub([2, 3, 5])
}

fn index_names(numbers: [Int]) -> Text {
  numbers.map(number => samples.fresh_name(number, "abcdefghijklmnopqrstuvwxyz")).join(" ")
}

// T's 0 to 15 make the complement of the Shrikhande graph, and 16 to 31 that of the 4 by 4 rook's
// graph. Every T looks the same in both, even once one of them has been put first.
fn are_linked(a: Int, b: Int) -> Bool {
  (down, across) = ((a / 4 - b / 4).floor_mod(4), (a - b).floor_mod(4))
  is_neighbor = if a < 16 {
    (down, across) is (0, 0 | 1 | 3) | (1, 0 | 1) | (3, 0 | 3)
  } else {
    down == 0 or across == 0
  }

  a / 16 == b / 16 and not is_neighbor
}

test "factors that can trade places after one choice aren't assumed to after another" {
  all = List.filled_by(32, vertex => Int(vertex))
  links = all.flat_map(a => all.filter(b => are_linked(a, b)).map(b => (a, b)))
  numbers = List.filled_by(links.size, at => all.size + at)
  var factors = all.map(vertex => {
    leaving = index_names(numbers.filter(number => links[number - all.size].0 == vertex))
    arriving = index_names(numbers.filter(number => links[number - all.size].1 == vertex))
    "T^\{{leaving}}_\{{arriving} {index_names([vertex])}}"
  })

  hub = "S^\{{index_names(all)}}"
  factors.push(hub)
  tensor = "T_\{{index_names(all[..19])}}"
  declarations = "symmetric {hub}; symmetric {tensor} in {index_names(all[..9])}; "
    + "symmetric {tensor} in {index_names(all[9..18])}"

  expected = answer("{declarations}; {factors.join(" ")}")
  var rng = random.new(1)
  for _ in 0..30 {
    rng.shuffle(edit factors)
    expect answer("{declarations}; {factors.join(" ")}") == expected
  }
}

test "ranks have a tie just when two keys are equal" (keys: List<u8>) {
  expect has_tie(rank_by(keys)) == (Set.of(keys).size < keys.size)
}
