// The card for whatever has been picked out. It keeps to the far side of the map from it.
import icons { Icon }
import ../state/tools
import ./branch_card { BranchCard }

pub view Card() {
  if tools.tool == :look and tools.watched is :branch(branch) {
    <aside class="inspector panel" class.left={tools.is_card_on_left} aria-label="Details">
      <button class="icon ghost small close" aria-label="Close" on.click={tools.watch(:everything)}>
        <Icon name={icons.x}/>
      </button>
      <BranchCard branch={branch}/>
    </aside>
  }
}
