// The address says which puzzle is open, or that the draft is, so a link shares a puzzle and Back
// returns to the last one.
import router
import ../puzzles/walk { Walk, Wood, seed_count }

pub live asked_for = router.query("forest")

pub const draft_link: Href = "?forest=draft"
pub live is_making = @asked_for == "draft"

pub fn link_to(walk: Walk) -> Href { "?forest={walk.id()}" }

pub fn wander(wood: Wood) { router.push(link_to(:wild(wood, Random.below(seed_count)))) }
