// What scenes wait for. Their time is simulated, so a long wait costs nothing.
import server/scenarios { wait }

// Every open page has then heard of the changes that were saved before this.
pub fn let_pages_catch_up() { wait(15s) }

// A page whose reply was lost has then sent its call again, and had the answer.
pub fn let_the_page_retry() { wait(20s) }

// A scene starts on 1 March, and its runs are on 5 March unless it says otherwise. This goes on to
// 7 March, when that day is over in every time zone.
pub fn let_the_day_pass() { wait(144h) }
