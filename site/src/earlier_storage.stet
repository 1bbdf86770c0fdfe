// Earlier versions of the page kept the sheet in :local. That one stands until she changes it.
import json
import ./rules/saved_job { Job, storage_key }

var text: Text? = if Storage.get(:unsent, storage_key) is none {
  Storage.get(:local, storage_key)
} else {
  none
}

pub live found = json.try_decode<Job>(@text else "")
pub live is_unreadable = @text is not none and @found is none
