// Follows links by hand. A link may be spelled by way of other folders, so this module alone may
// use any path. It reads no file's contents, writes nothing, and gives back text and not a Path.
// The limits in package.stet still refuse a path that ends outside the yard's folder.
import file_details
import io
import system

// The real path of the file that a full path leads to, or else of the first name on the way that's
// missing.
pub fn destination(full_path: Str) -> Text {
  claim never uses files except [files.read]

  file = system.any_path(full_path)
  if io.stat(file) is not none { return io.real_path(file) }

  (folder, some(name)) = full_path.cut_last('/') else panic("a full path starts with a slash")
  parent = system.any_path("{folder}/")
  if io.stat(parent) is none { return destination(folder) }
  if file_details.metadata(file, false) is none { return "{io.real_path(parent)}/{name}" }

  target = system.decode_file_name(file_details.link_target(file))
  destination(if target.starts_with("/") { target } else { "{folder}/{target}" })
}
