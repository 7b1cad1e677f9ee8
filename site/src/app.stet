// The page. Its parts are in page/, the picture is in scene/, and the quilting is in rules/.
import widgets/toasts { ToastList }
import widgets/tooltips { Tooltips }
import ./page/accounts { Accounts }
import ./page/keys
import ./page/ripper { Question }
import ./page/stage { Stage }
import ./page/toolbar { Toolbar }

view Page() {
  <div class="page light" on.keydown={keys.press(event)}>
    <Toolbar/>
    <Stage/>
    <Accounts/>
    <Question/>
    <Tooltips/>
    <ToastList/>
  </div>
}
