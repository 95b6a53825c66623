// The open study, which is saved in the browser.
import storage
import ./example

live saved = storage.slot("study", example.plan())

pub live plan = @saved.value
pub live setup = @plan.setup
pub live title = if @setup.title.is_blank() { "Untitled study" } else { @setup.title }
