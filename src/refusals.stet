// Logs the lines that are refused, so that someone learns of a node that's stuck on one.
import addr { Addr }
import system { LogField, LogRecord }
import ./protocol

// The log would escape a quote or a backslash in its own way, and would let UTF-8 through.
const kept_as_is = ascii_set_where(byte => byte is ' '..='~' and byte is not '%' | '"' | '\\')

// `error` is the reply that the client gets, and `line` is none if it was over the limit.
pub fn log(error: Str, client: Addr?, line: [u8]?) {
  address = client?.text() else "unknown"
  named = [LogField.text("error", error.trim_end()), LogField.text("client", address)]
  bytes = line else return Log.record(LogRecord("refused a line that's too long", fields: named))

  escaped = bytes.percent_encode(kept_as_is)
  fields = [named[0], named[1], LogField.text("line", escaped)]
  Log.record(
    LogRecord("refused a line", fields: fields, max_text_bytes: 3 * protocol.max_line_size)
  )
}
