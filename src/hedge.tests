// Checks that "up to" is refused before a figure, and let be in a name.
import ./helpers { check_refused, exact, is_understood, outcome }

test "\"up to\" before any number after the verb asks for an exact one" {
  for rest in """
      run * 60 miles an hour
      really can run only * a mile a minute
      run at * 30mph
      run at a speed of * 60 miles an hour
      climb * three barns a minute
      climb the height of * 3 barns in a minute
      climb 3 barns in * 2 minutes
      weigh * three tons
      weigh * a ton
      weigh * a dozen cows
      weigh as much as * half a cow
      are * 30 feet tall
      are as tall as * three barns
      are * twice as tall as a barn
      are * 3 times taller than a barn
      are 3 times taller than * two barns
      are * twice my height
      take * an hour for every ton of me
      take an hour for every * 2 tons of me
      """.lines() {
    for subject in ["My mules", "Bill's race horses"] {
      expect is_understood("{subject} {rest.replace("*", "")}")
      for limit in ["up to", "UP TO", "up to only", "up to about"] {
        check_refused("{subject} {rest.replace("*", limit)}", exact)
      }
    }
  }
}

test "so it does with other words around it" {
  check_refused(
    each(
      "My mule's speed is up to 60 mph",
      "My mule runs at speeds up to 60 miles an hour",
      "My mule runs 50 up to 60 miles an hour",
      "My mule weighs up to 0 tons",
    ),
    exact,
  )
}

test "a name may hold \"up to\"" {
  (place, name) = each(
    ("* takes 3 hours", "the walk up to Two Rivers"),
    ("* takes 3 seconds", "counting up to ten"),
    ("My nap takes as long as *", "the climb up to Two Rivers"),
    ("My cat climbs * in a minute", "the ladder up to a loft"),
  )

  expect outcome(place.replace("*", name))[0][2].contains(" {name}")
}
