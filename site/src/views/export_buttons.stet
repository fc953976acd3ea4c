import icons { Icon }
import widgets/toasts

import ../exports
import ../rules/analysis { Analysis }

pub view ExportButtons(found: Analysis, file_name: Str) {
  action copy_report() {
    skip if running

    if await Clipboard.write(exports.report(found)) {
      toasts.show("Copied, ready to paste into the bug report.", kind: :success)
    } else {
      toasts.show("The browser wouldn't copy it.", kind: :error)
    }
  }

  fn download() {
    (stem, _) = file_name.cut_last('.')
    Files.download(
      Files.from_bytes(
        "{stem}-blocks.mtx",
        "application/octet-stream",
        exports.reordered_file(found),
      )
    )
  }

  <div class="row">
    <button class="small" on.click={copy_report()}>
      <Icon name={icons.clipboard_copy}/>"Copy a report"
    </button>
    <button class="small" on.click={download()}>
      <Icon name={icons.download}/>"Download in block order"
    </button>
  </div>
}
