// Gathers the laws, so that they're proved with the package. Users can't import them.
import ./laws/chunks
import ./laws/windows
import ./laws/groups
import ./laws/group_keys
import ./laws/sessions
import ./laws/session_failures
import ./laws/session_items
import ./laws/session_requests
import ./laws/split
import ./laws/scan
import ./laws/zip
import ./laws/interleave
import ./laws/collect
