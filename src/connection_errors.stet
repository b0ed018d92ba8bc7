// The errors that end a connection: what its client is told, and what the log says.
import addr { Addr }
import error
import system { LogField, LogRecord }
import ./protocol

pub type ConnectionError =
  // The line is none if it was too long to keep.
  | bad(line: List<u8>?)
  | unopened(line: List<u8>)
  // Ending the connection keeps a node's later results from overtaking those that it has to resend.
  | down(cause: error.Error)

pub fn ConnectionError.reply(self) -> Str {
  match self {
    :bad(_) => protocol.err_bad
    :unopened(_) => protocol.err_unopened
    :down(_) => protocol.err_down
  }
}

// The log has the line that caused an error, so that someone learns of a node that's stuck on it.
pub fn ConnectionError.log(self, client: Addr?) {
  match self {
    :bad(line) => log_line(@reply(), client, line)
    :unopened(line) => log_line(@reply(), client, line)
    :down(cause) => Log.line("can't serve a request: {cause}")
  }
}

// The log would escape a quote or a backslash in its own way, and would let UTF-8 through.
const kept_as_is = ascii_set_where(byte => byte is ' '..='~' and byte is not '%' | '"' | '\\')

fn log_line(reply: Str, client: Addr?, line: [u8]?) {
  address = client?.text() else "unknown"
  error_field = LogField.text("error", reply.trim_end())
  client_field = LogField.text("client", address)
  match line {
    none =>
      Log.record(LogRecord("refused a line that's too long", fields: [error_field, client_field]))
    some(bytes) => {
      escaped = bytes.percent_encode(kept_as_is)
      Log.record(
        LogRecord(
          "refused a line",
          fields: [error_field, client_field, LogField.text("line", escaped)],
          max_text_bytes: 3 * protocol.max_line_size,
        )
      )
    }
  }
}
