// A scene as text for a link. Reading one checks every limit on its types.
import json
import ./scene { Scene }
import ./sound_scene { SoundScene }

pub fn write(scene: Scene) -> Text { json.encode(scene) }

pub fn read(text: Str) -> Scene? { try json.try_decode<SoundScene>(text) }
