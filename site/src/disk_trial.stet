// Nothing reports a failure of :unsent's copy to the disk. So after each save, this sees whether
// the disk takes a file of the same size.
import browser
import ./saving

pub var has_failed = false

task try_the_disk {
  restart on saving.saved_text

  saved = saving.saved_text else return
  @has_failed = not await Storage.set_file("trial", File([saved], "trial"))
  _ = await Storage.set_file("trial", none)
}
