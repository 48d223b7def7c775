// What all the steps of one build share.
import io
import ./folder_watch { FolderWatch }
import ./reader { Reader }

pub data Workspace {
  project: read io.Folder,
  lock: read io.Lock,
  makers: read Map<Text, Text>,  // The name of the step that makes each output.
  watch: FolderWatch,
  reader: Reader,
}
