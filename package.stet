stet 55 sha384:26ddffcae810c9e652173bd82c143449b901fbec22662ef3d37be99e9c436ea6b13803723d2f2c6d0cbd96cded67af8a

// All that this program may access. If its code needs more, stet check says what to add.
limits src/main.stet
  may listen on ($HOST or 127.0.0.1):($PORT or 8080)
  may read $BACKUP_SENT
  // `including` lets an operator link a subfolder to another disk, which they name in MORE_DATA.
  may edit ($DATA or data) including $MORE_DATA
  // A handler can't look inside a stored row by itself.
  only src/access, src/privacy, src/rows may use private_rows.read_as
  only src/access, src/hidden, src/state may use src/rows.unseal
  only src/state may use private_rows.Private.read_for_index
  // No route gets round the proofs of `State.rules`.
  nobody may use saved_state.Tx.skip_proof
  // A season's customers come from nowhere but a fresh seed.
  only src/hidden may use src/game/district.District.new
  // Every sale is part of a customer's whole meal, and every delivery is an order's.
  only src/game/shopping may use src/game/stock.Stock.sell
  only src/game/diary may use src/game/shopping.shop_for
  only src/game/counter may use src/game/diary.Diary.serve, src/game/stock.Stock.receive
