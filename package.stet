stet 55 sha384:26ddffcae810c9e652173bd82c143449b901fbec22662ef3d37be99e9c436ea6b13803723d2f2c6d0cbd96cded67af8a

// All that this program may access.
limits src/main.stet
  may listen on ($HOST or 127.0.0.1):($PORT or 8080)
  may read $BACKUP_SENT
  // `including` lets an operator link a subfolder to another disk, which they name in MORE_DATA.
  may edit ($DATA or data) including $MORE_DATA
  // The laboratory's routes mustn't find out what's in a bag.
  only src/mine_routes, src/mine_replies, src/records, src/secrecy, src/state may use src/mine_book.stet except src/mine_book.SampleIndexes.add_keys
  // The mine can't look at readings that are still sealed.
  only src/lab_routes may use src/lab_book.LabBook.own_readings
  only src/lab_routes, src/secrecy may use src/lab_routes.own_readings, src/lab_routes.submit
  // These are all that can edit the laboratories' book, and secrecy.stet covers each.
  only src/mine_book may use src/lab_book.LabBook.add_shipment, src/lab_book.LabBook.close
  only src/lab_routes may use src/lab_book.LabBook.add_readings
  only src/accounts, src/secrecy may use src/lab_book.LabBook.begin_first_password, src/lab_book.LabBook.end_first_password
  // Only the mine sees other laboratories' shipments.
  only src/mine_routes may use src/lab_book.LabBook.list_all
  only src/records may use src/lab_book.LabBook.numbers_sent_to
  // A record is only for the mine to look at, and changes no verdict.
  only src/mine_routes may use src/records.stet
  // It's only for proofs, and could reach both books.
  nobody may use src/secrecy.stet
  // That would get a change past the proofs in State.rules.
  nobody may use saved_state.Tx.skip_proof
