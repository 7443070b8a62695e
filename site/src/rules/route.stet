// The jugs of a flight. Each is worked out from its own number, and never from a walk through those
// before it, so a far jug costs no more than the first.
import random { Rng }

import ./glassblower { Style }
import ./puzzle { Hour }

const first_slack = 16
const least_slack = 6
const least_change_of_need = 20

// The first jug of a flight is number 1.
pub type JugNumber = Int where it >= 1

// A jug's least right total.
type Need = Int where 40 <= it <= 110

// Each thing that's drawn has random numbers of its own, so it says nothing about the others.
type Purpose = styles | need

// A day uses its seed's first five streams, so flight N has nothing in common with jugs N.
fn rng_for(purpose: Purpose, seed: Int, number: JugNumber) -> Rng {
  random.stream(seed, 8 * number + Int(purpose))
}

pub fn hour_of(number: JugNumber) -> Hour { Hour.all[(number - 1) % Hour.all.size] }

// The room between the beak and the brim.
fn slack_of(number: JugNumber) -> Int { max(least_slack, first_slack + 1 - number) }

// Each ten jugs have the styles in an order of their own. If it would begin as the ten before it
// ended, its first two change places, which leaves its own end as it was.
fn style_of(seed: Int, number: JugNumber) -> Style {
  (count, place) = (Style.all.size, (number - 1) % Style.all.size)
  first = number - place
  var styles = shuffled_styles(seed, first)
  if first > count and styles[0] == shuffled_styles(seed, first - count)[count - 1] {
    styles.swap(0, 1)
  }

  styles[place]
}

fn shuffled_styles(seed: Int, first: JugNumber) -> List<Style> {
  var rng = rng_for(:styles, seed, first), styles: List<Style> = Style.all
  rng.shuffle(edit styles)
  styles
}

// An odd jug's need is drawn freely, and an even jug's from those that are far from both of its
// neighbors'.
fn need_of(seed: Int, number: JugNumber) -> Need {
  if number % 2 == 1 { return free_need(seed, number) }
  draw_need(seed, number, needs_between(free_need(seed, number - 1), free_need(seed, number + 1)))
}

fn free_need(seed: Int, number: JugNumber) -> Need {
  draw_need(seed, number, all_needs().filter(is_free_need))
}

// Neighbors of 59 and 91 would leave no need for the jug between them. Without these few, any two
// leave at least one.
fn is_free_need(need: Need) -> Bool { need is not 56..=59 | 91..=94 }

fn needs_between(before: Need, after: Need) -> List<Need> {
  all_needs().filter(need => are_far_apart(need, before) and are_far_apart(need, after))
}

fn are_far_apart(one: Need, other: Need) -> Bool { (one - other).abs() >= least_change_of_need }

fn all_needs() -> List<Need> { List.filled_by(71, i => Need(40 + i)) }

fn draw_need(seed: Int, number: JugNumber, needs: [Need]) -> Need {
  var rng = rng_for(:need, seed, number)
  needs[rng.below(needs.size)]
}

pub proof fn each_need_is_far_from_the_one_before(seed: Int, number: JugNumber, next: JugNumber) {
  require next == number + 1

  claim if (need_of(seed, number), need_of(seed, next)) returns needs {
    (needs.0 - needs.1).abs() >= 20
  }
}
