// A production as text, for the browser's storage and for files.
import json
import ./production { Production }
import ./tidying { tidy }

pub fn write(production: Production) -> Text { json.encode(production) }

// The text may have been changed by hand, so it's checked and tidied.
pub fn parse(text: Str) -> Production? {
  var production = try json.try_decode<Production>(text)
  scene_ids = production.play.scenes.map(scene => Int(scene.id))
  if Set.of(scene_ids).size < scene_ids.size { return none }
  tidy(edit production)
  production
}
