// What the browser remembers from one visit to the next.
import json { Json }
import storage
import ./words { Gesture }

data Career { best_applause: Int = 0, repertoire: List<Gesture> = [] }
Career is Json

live saved = storage.slot("career", Career {})

pub live best_applause = @saved.value.best_applause
pub live repertoire = Gesture.all.filter(gesture => @saved.value.repertoire.has(gesture))

pub fn learn(gesture: Gesture) {
  @saved.change(it => if not it.repertoire.has(gesture) { it.repertoire.push(gesture) })
}

pub fn record_scene(applause: Int) {
  @saved.change(it => it.best_applause = max(it.best_applause, applause))
}
