// What every dialog says once its wedding has gone.
import ../state/store

pub view ReplacedNotice() {
  if not store.is_replaced { return }
  <p class="alert danger" role="alert">
    "Another wedding is open now, so nothing here can be saved. Cancel to see it."
  </p>
}
