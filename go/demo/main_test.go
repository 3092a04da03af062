package main

func Example() {
	main()
	// Output:
	// Mon Ann and Cyd have a sync on Thursday at 10:00
	// Mon Ann protects 9:00 to 10:00, and 11:00 to 13:00
	// Mon The board needs Ann, and Bob or Dee, on Thursday morning
	//     invite  Ann: board at Thu 10:00, if sync can move
	//     invite  Bob: board at Thu 10:00, if sync can move
	//     invite  Ann: sync at Thu 13:00, in place of Thu 10:00
	//     invite  Cyd: sync at Thu 13:00, in place of Thu 10:00
	// Mon Ann accepts board
	// Mon Ann accepts sync
	// Mon Bob declines board
	//     release Bob: board at Thu 10:00
	//     invite  Dee: board at Thu 10:00, if sync can move
	// Mon Dee accepts board
	// Tue A day has passed
	//     remind  Cyd: sync at Thu 13:00
	// Tue Cyd accepts sync
	//     confirm Ann: sync at Thu 13:00
	//     confirm Cyd: sync at Thu 13:00
	//     release Ann: sync at Thu 10:00
	//     release Cyd: sync at Thu 10:00
	//     confirm Ann: board at Thu 10:00
	//     confirm Dee: board at Thu 10:00
}
