// Checks what may fill the gap in "is … tall".
import ./helpers { check_refused, exact, is_understood, missed }

// Each has a star for its gap.
const gaps = """
    My mule is * tall
    My mule stands * high
    My water tower is * tall
    My mule is * heavy
    My mule weighs * much
    My mule is * fast
    My nap lasts * long
    My mule is * tall for every ton of me
    """

test "a gap that doesn't begin with a figure asks for one" {
  gap = each(gaps.lines())
  for filling in "|very|too|so|really|mighty darn|my horse|the barn|feet|race horse|way over 3 feet".split(
    '|'
  ) {
    check_refused(gap.replace("*", filling), exact)
  }
}

test "a gap may begin with any kind of figure" {
  filling =
    each("3 feet", "90ft", ".5ft", "ninety feet", "half a barn", "a mile", "an oak", "½ a mile")
  expect is_understood("My mule is {filling} tall")
}

test "a line with more wrong than its gap is told that first" {
  (said, answer) = each(
    ("My mule is not 3 feet tall", missed),
    ("My mule does not weigh too much", missed),
    ("My mule weighs a ton and is very tall", missed),
    ("My mule is 1,5 feet tall", missed),
    ("My water tower is 3 barns and a half tall", missed),
    ("My water tower is 3 tons tall", "Tons measure weight, partner, and you were talking height."),
  )

  check_refused(said, answer)
}
