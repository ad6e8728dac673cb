// The address says which puzzle is open, so a link shares it and Back returns to the last one.
import router
import ../puzzles/walk { Walk, Wood, seed_count }

pub live asked_for = router.query("forest")

pub fn link_to(walk: Walk) -> Href { "?forest={walk.id()}" }

pub fn wander(wood: Wood) { router.push(link_to(:wild(wood, Random.below(seed_count)))) }
