// Keeps "Your melodies" in the tab's storage. All the pages in the tab's history share them, and
// Back can bring one to life that missed what the others added. So a page only ever adds to them.
import json
import ./garden

const storage_key = "melodies"

task keep_melodies {
  restart on garden.earlier_melodies

  loop {
    share()
    await Window.wait_for(["pageshow"])
  }
}

// Lists the melodies that are stored, and stores the ones that are listed.
fn share() {
  // Nothing that was stored or listed is left out of what's stored.
  claim before store(texts) {
    last stored returned earlier and every text in earlier { texts.has(text) }
  }

  claim before store(texts) {
    every text in old garden.earlier_melodies { texts.has(text) }
  }

  garden.set_aside_all(stored())
  store(garden.earlier_melodies)
}

fn stored() -> List<Text> {
  text = Storage.get(:session, storage_key) else return []
  json.try_decode<List<Text>>(text) else []
}

// If there's no room, what was stored before stays.
fn store(texts: List<Text>) { _ = Storage.set(:session, storage_key, json.encode(texts)) }
